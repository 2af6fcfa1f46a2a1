.welcome { display: grid; grid-template-columns: repeat(auto-fit, minmax(min(22rem, 100%), 1fr)); min-height: 100dvh }
.welcome > div { display: grid; align-content: center; gap: 1rem; padding: 2rem 1.5rem }

.pitch { justify-items: center; color: #dcdaff; background: var(--felt); font-size: 1.1rem; text-align: center }
.pitch p { max-width: 27rem; margin: 0 }
.name { color: #fff; font-size: 2rem; font-weight: 700; letter-spacing: -.02em }

.fan { display: flex; margin-bottom: 1.25rem }
.fan span { display: grid; place-items: center; width: clamp(3.6rem, 7vw, 5.5rem); aspect-ratio: 5 / 7; margin-inline: -.35rem; border-radius: 12px; color: #1f1d55; background: #fff; box-shadow: 0 4px 14px #0007; font-size: 2rem; font-weight: 700 }
.fan span:nth-child(1) { transform: translateY(.9rem) rotate(-16deg) }
.fan span:nth-child(2) { transform: rotate(-5deg) }
.fan span:nth-child(3) { transform: rotate(5deg); background: var(--gold) }
.fan span:nth-child(4) { transform: translateY(.9rem) rotate(16deg) }
