.huge { color: var(--success); }
.huge span { display: inline-block; white-space: pre; animation: hop 0.45s calc(var(--index) * 50ms); }
.prize { display: flex; animation: pop 0.5s 0.2s backwards cubic-bezier(0.3, 1.8, 0.6, 1); }
.stars { font-size: 2.2rem; }

@keyframes hop { 40% { translate: 0 -0.25em; } }
@keyframes pop { from { scale: 0; } }
