<defs>
  <clipPath id="masthead"><rect x="42" y="42" width="1116" height="250"/></clipPath>
  <path id="star" d="M0 -20 5.9 -8.1 19 -6.2 9.5 3.1 11.8 16.2 0 10 -11.8 16.2 -9.5 3.1 -19 -6.2 -5.9 -8.1Z"/>
</defs>
<rect width="1200" height="1760" class="red"/>
<g fill="none" stroke-width="13" stroke-linecap="round">
  <rect x="20" y="20" width="1160" height="1720" stroke="#8a4a1c" stroke-dasharray="0 40"/>
  <rect x="20" y="20" width="1160" height="1720" stroke="#ffe9a3" stroke-dasharray="0 80" class="blinking">
    <animate attributeName="stroke-dashoffset" values="0;40" calcMode="discrete" dur="1.4s" repeatCount="indefinite"/>
  </rect>
</g>
<rect x="40" y="40" width="1120" height="1680" class="cream" stroke="#2a1a17" stroke-width="4"/>
<g clip-path="url(#masthead)">
  <!-- The dashes of a very thick circle make the sunburst. -->
  <circle cx="600" cy="340" r="350" fill="none" stroke="#f8d27a" stroke-width="700" stroke-dasharray="45.815"/>
</g>
<text x="600" y="80" font-size="32" text-anchor="middle" letter-spacing="9" class="ink">THE GREAT</text>
<g font-size="88" stroke="#2a1a17" stroke-linejoin="round" paint-order="stroke" text-anchor="middle">
  <!-- Each letter of the arch is placed by itself, since some viewers leave out a textPath. -->
  <g transform="translate(5 12)" stroke-width="8" class="ink">
    <g id="arch">
      <text transform="translate(189 189) rotate(-11)">R</text>
      <text transform="translate(290 172) rotate(-8)">E</text>
      <text transform="translate(403 159) rotate(-5)">M</text>
      <text transform="translate(518 152) rotate(-2)">A</text>
      <text transform="translate(604 150) rotate(0)">I</text>
      <text transform="translate(697 152) rotate(3)">N</text>
      <text transform="translate(807 160) rotate(5)">D</text>
      <text transform="translate(910 172) rotate(8)">E</text>
      <text transform="translate(1011 189) rotate(11)">R</text>
    </g>
  </g>
  <use href="#arch" transform="translate(0 6)" stroke-width="7" class="red"/>
  <text x="605" y="258" textLength="480" stroke-width="8" class="ink">ESCAPE</text>
  <text x="600" y="252" textLength="480" stroke-width="7" fill="#2d9a9a">ESCAPE</text>
</g>
<g class="red">
  <use href="#star" transform="translate(420 69) scale(.6)"/>
  <use href="#star" transform="translate(776 69) scale(.6)"/>
  <use href="#star" transform="translate(310 228)"/>
  <use href="#star" transform="translate(890 228)"/>
</g>
<g font-size="19" text-anchor="middle" class="ink">
  <text transform="translate(170 76) rotate(-9)">ONE SUM ONLY!</text>
  <text transform="translate(1030 76) rotate(9)">NO CALCULATORS!</text>
  <text x="170" y="256">SHOWS ALL</text>
  <text x="170" y="278">HIS WORKING</text>
  <text x="1030" y="256">DEFIES EVERY</text>
  <text x="1030" y="278">MULTIPLE</text>
</g>
<path d="M40 290H1160V342H40Z" class="red" stroke="#2a1a17" stroke-width="4"/>
