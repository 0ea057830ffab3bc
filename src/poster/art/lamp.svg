<!-- The origin is in the middle of the pool of light. -->
<path d="M112 -186L-78 -72L103 22L134 -172Z" class="cream" opacity=".13"/>
<path d="M142 -236V-200" stroke="#a9c4c2" stroke-width="5"/>
<g transform="translate(132 -194) rotate(34)">
  <path d="M-13 -20H13L20 18H-20Z" class="red" stroke="#f6bd3b" stroke-width="3" stroke-linejoin="round"/>
  <ellipse cy="18" rx="20" ry="6" class="cream"/>
</g>
<circle r="106" fill="#2e474c"/>
