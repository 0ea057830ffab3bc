<!-- The origin is between his feet, and he holds the net at (20, -52). -->
<g fill="none" stroke-linecap="round" stroke-linejoin="round">
  <path d="M-8 -30L-11 -6M8 -30L10 -6" stroke="#c8ccd2" stroke-width="8"/>
  <path d="M-12 -4h8M9 -4h10" stroke="#8a5a2c" stroke-width="7"/>
  <path d="M-14 -62L-27 -49L-16 -39" stroke="#4b93d6" stroke-width="7"/>
</g>
<path d="M-15 -69H15L19 -27H-19Z" fill="#4b93d6"/>
<path d="M-15 -69h10L18 -36L19 -27H10L-16 -61Z" class="gold"/>
<circle cy="-81" r="14" fill="#e9ad85"/>
<path d="M-15 -87L-18 -103Q0 -110 17 -103L14 -91L25 -86Z" fill="#4b93d6"/>
<circle cx="2" cy="-98" r="4" class="gold"/>
<path d="M-5 -85l7 3M13 -85l-6 3" stroke="#2a1a17" stroke-width="2.5" stroke-linecap="round"/>
<circle cx="-1" cy="-80" r="1.8" class="ink"/>
<circle cx="9" cy="-80" r="1.8" class="ink"/>
<path d="M4 -75h15a5 5 0 1 1 -7 4h-8Z" fill="#eef3f6" stroke="#2a1a17"/>
