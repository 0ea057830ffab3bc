<defs>
  <pattern id="lockers" x="42" y="960" width="78" height="330" patternUnits="userSpaceOnUse">
    <rect x="2" y="2" width="74" height="326" rx="4" fill="#17434d"/>
    <path d="M19 24h40M19 35h40M19 46h40M19 290h40M19 301h40" stroke="#10333d" stroke-width="4"/>
    <circle cx="62" cy="165" r="4" fill="#10333d"/>
  </pattern>
  <pattern id="bricks" x="42" y="344" width="140" height="112" patternUnits="userSpaceOnUse">
    <path d="M0 1H140M0 57H140M1 0V56M71 56V112" stroke="#143944" stroke-width="2"/>
  </pattern>
  <pattern id="lino" x="42" y="1290" width="80" height="30" patternUnits="userSpaceOnUse" patternTransform="skewX(-40)">
    <rect width="80" height="30" fill="#245560"/>
    <path d="M0 0h40v15h40v15h-40v-15h-40Z" fill="#0d2830"/>
  </pattern>
  <pattern id="bunting" x="42" y="344" width="124" height="30" patternUnits="userSpaceOnUse">
    <path d="M2 0h27l-13.5 26Z" class="gold"/>
    <path d="M33 0h27l-13.5 26Z" class="red"/>
    <path d="M64 0h27l-13.5 26Z" class="cream"/>
    <path d="M95 0h27l-13.5 26Z" fill="#2d9a9a"/>
  </pattern>
</defs>
<rect x="42" y="344" width="1116" height="1096" fill="#0f2e38"/>
<rect x="42" y="344" width="1116" height="616" fill="url(#bricks)"/>
<rect x="42" y="960" width="858" height="330" fill="url(#lockers)"/>
<rect x="42" y="1290" width="1116" height="60" fill="url(#lino)"/>
<rect x="42" y="344" width="1116" height="27" fill="url(#bunting)"/>
<g transform="translate(128 730)" opacity=".6">
  <circle r="44" fill="#d9d6bd" stroke="#07191f" stroke-width="7"/>
  <circle r="34" fill="none" stroke="#07191f" stroke-width="6" stroke-dasharray="2 15.8"/>
  <path d="M21 5L0 0L2 31" fill="none" stroke="#07191f" stroke-width="4" stroke-linecap="round"/>
</g>
<g transform="translate(1046 920) rotate(4)" opacity=".7" font-size="17" text-anchor="middle">
  <rect x="-96" y="-34" width="192" height="64" rx="4" class="cream"/>
  <text y="-7" class="ink">NO RUNNING</text>
  <text y="17" class="red">NO REMAINDERS</text>
</g>
<rect x="1000" y="1012" width="110" height="38" rx="5" fill="#1fa463" stroke="#b9f5cf" stroke-width="3"/>
<text x="1055" y="1040" font-size="26" text-anchor="middle" fill="#fff">EXIT</text>
<rect x="975" y="1062" width="160" height="228" fill="#07191f"/>
<!-- The day outside, which the door hides until he escapes. -->
<rect x="985" y="1072" width="140" height="218" fill="#bfe9f5"/>
<circle cx="1092" cy="1112" r="22" class="gold"/>
<path d="M985 1240Q1040 1205 1125 1232V1290H985Z" fill="#6fc25a"/>
<rect x="40" y="1350" width="1120" height="92" class="ink"/>
