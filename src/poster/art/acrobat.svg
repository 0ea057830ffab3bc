<!-- The origin is between his feet. His number goes on his chest, around (0, -40). -->
<g fill="none" stroke-linecap="round" stroke-linejoin="round">
  <path d="M-7 -22L-14 -12L-7 -4M7 -22L14 -12L8 -4" stroke="#fbefd0" stroke-width="7"/>
  <path d="M-6 -4h-9M8 -4h9" stroke="#e8483c" stroke-width="6"/>
  <g stroke="#f4c39a" stroke-width="6" class="rocking">
    <animateTransform attributeName="transform" type="rotate" values="-11 0 -46;11 0 -46;-11 0 -46" dur="1.1s" repeatCount="indefinite"/>
    <path d="M-18 -48L-32 -50L-42 -61M18 -48L32 -50L42 -61"/>
  </g>
</g>
<circle cy="-40" r="22" fill="#fffaf0" stroke="#e8483c" stroke-width="5"/>
<circle cy="-75" r="14" fill="#f4c39a"/>
<path d="M-14 -77Q-13 -92 1 -90Q6 -98 12 -95Q8 -92 9 -88Q14 -84 14 -78Q2 -87 -14 -77Z" fill="#c9611f"/>
<circle cx="-3" cy="-77" r="2" class="ink"/>
<circle cx="7" cy="-77" r="2" class="ink"/>
<path d="M-9 -72q3 6 11 1q8 5 11 -1" fill="none" stroke="#2a1a17" stroke-width="2.5" stroke-linecap="round"/>
