figure { margin: 0; text-align: center }
figcaption { margin-top: 0.2rem; color: var(--faint); font-size: 0.75rem; line-height: 1.1 }

svg { display: block; width: 100%; border: 2px solid transparent; border-radius: 50%; background: #4a3c3b; stroke-linecap: round }
.sione svg { scale: -1 1 }
.win.speaking svg { border-color: #b9d8c2 }
.sione.speaking svg { border-color: #ffab8c }
.stripes { stroke-dasharray: 2.5 6; stroke-linecap: butt }

.head { transform-origin: 50px 76px }
.eyes, .mouth { transform-box: fill-box; transform-origin: center 30% }

@media (prefers-reduced-motion: no-preference) {
  .head { transition: rotate 0.6s }
  .speaking .head { rotate: 5deg }
  .speaking .mouth { animation: speak 0.19s infinite alternate }
  .eyes { animation: blink 4.3s infinite }
  .sione .eyes { animation-duration: 5.9s }
}

@keyframes speak { to { scale: 0.8 1.9 } }
@keyframes blink { 0%, 95%, 100% { scale: 1 } 97% { scale: 1 0.1 } }
