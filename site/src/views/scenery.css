.tone-0 { --leaves: #a9c585; --crop: #ecd58d; --thatch: #dcb98a; }
.tone-1 { --leaves: #8db885; --crop: #d3d993; --thatch: #d9a892; }
.tone-2 { --leaves: #c3cc80; --crop: #eac795; --thatch: #c9bd9a; }

.front .ground { fill: var(--paper-front); }
.back .ground { fill: var(--paper-back); }
.grid-line { fill: none; stroke: rgb(90 70 40 / 0.16); }
.show-through { fill: rgb(60 60 80 / 0.06); stroke: rgb(60 60 80 / 0.22); stroke-dasharray: 3 4; }

/* What matters to the puzzle is in dark ink, and mere scenery is faint. */
.inked, .faint, .grass, .ripples { fill: none; stroke-linecap: round; stroke-linejoin: round; }
.inked { stroke: var(--ink); stroke-width: 1.8; }
.faint { stroke: #8c8468; stroke-width: 1.4; }
.grass { stroke: #a8b57e; stroke-width: 1.5; }
.ripples { stroke: #eefafa; stroke-width: 2; }
.furrows { stroke-dasharray: 1 6; stroke-width: 2; opacity: 0.7; }

.curb { fill: #d6cbb0; }
.asphalt { fill: #474b58; }
.center-line { stroke: #f6ecd0; stroke-width: 2; stroke-dasharray: 13 12; }

.water { fill: #94cbdb; fill-opacity: 0.85; }
.leaves { fill: var(--leaves); }
.crop { fill: var(--crop); stroke: none; }
.thatch { fill: var(--thatch); }
.slate { fill: #b0b7c2; }
.muzzle { fill: #8c8468; }
.wall { fill: #fffcf2; }
.concrete { fill: #a7b4ad; }
.lamp { fill: var(--gold); }

.roof, .door { fill: #3f6fb5; }
.window, .glass { fill: #cde8f0; }
.bubble { fill: var(--gold); }
.parcel { fill: #c98f55; stroke-width: 1.4; }
.star { fill: white; stroke: none; }
.served .bubble { fill: var(--green); }
.served .window { fill: var(--gold); }

.paint { fill: var(--red); }
.tire { fill: var(--ink); }
.van-shadow { fill: rgb(0 0 0 / 0.3); }

.served .order { animation: pop 0.45s ease-out; }
.rumbling { animation: rumble 0.14s infinite alternate; }
@keyframes rumble { to { transform: translateY(-1.4px); } }
