.shadow, .cut-edge, .piece, .shade, .van, .van-outline { pointer-events: none; }

.shadow {
  fill: #04140f;
  stroke: #04140f;
  stroke-width: 8;
  stroke-linejoin: round;
  opacity: 0.17;
  transform: translateY(2px);
}

.cut-edge { fill: var(--paper-front); stroke: #94845f; stroke-width: 2.5; stroke-linejoin: round; }
.shade { fill: rgb(50 35 20 / 0.3); }

.left_behind { opacity: 0.45; }
.van-outline { fill: none; stroke: var(--red); stroke-width: 3.5; stroke-linejoin: round; }
.halo { stroke: white; stroke-width: 8; }
.alarm { stroke: white; stroke-linecap: round; animation: pop 0.35s ease-out; }
.alarm circle { fill: var(--red); stroke-width: 3; }
.alarm path { stroke-width: 5; }
