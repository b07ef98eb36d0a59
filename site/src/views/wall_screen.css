.wall {
  display: grid;
  grid-template-rows: auto 1fr auto;
  gap: 1.5rem;
  min-height: calc(100dvh - 11rem);
  padding: clamp(1rem, 3vw, 2.5rem);
  border-radius: 18px;
  background: #143d38;
  color: #f6f2ea;
}
h2 { font-size: clamp(1.8rem, 3.5vw, 3rem) }

.calls { display: grid; grid-template-columns: repeat(auto-fill, minmax(min(21rem, 100%), 1fr)); align-content: start; gap: 1rem }
.call { display: flex; align-items: center; gap: 1.2rem; padding: 1.1rem; border-radius: 14px; background: #1f544d; font-size: 2.1rem }
.call div { display: grid; line-height: 1.15 }
.call small { color: inherit; font-size: 1.3rem }
.call.ready { background: #f6d190; color: #2c1c04 }

.quiet { font-size: 1.8rem }
.promise { font-size: 1.2rem }
