.when { white-space: nowrap }
.what { white-space: normal }
