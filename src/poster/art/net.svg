<!-- The origin is in the Monitor's fist. -->
<path d="M-14 0H54" stroke="#d9a05b" stroke-width="5" stroke-linecap="round"/>
<g fill="none" stroke="#fbefd0">
  <path d="M54 0Q52 -62 86 -62Q120 -62 118 0" fill="#fbefd0" fill-opacity=".16" stroke-width="2"/>
  <path d="M70 0Q68 -48 86 -62Q104 -48 102 0M86 0V-62M55 -16H117M58 -32H114M65 -48H107" opacity=".6"/>
  <ellipse cx="86" rx="33" ry="6" stroke-width="3.5"/>
</g>
<circle r="6" fill="#e9ad85"/>
