<svg xmlns="http://www.w3.org/2000/svg" viewBox="0 0 32 32"><g fill="#1f6b62"><circle cx="16" cy="16" r="8"/><rect x="11" y="1" width="10" height="5" rx="2.5"/><rect x="11" y="26" width="10" height="5" rx="2.5"/><rect x="1" y="11" width="5" height="10" rx="2.5"/></g><rect x="26" y="11" width="5" height="10" rx="2.5" fill="#d98a2b"/></svg>
