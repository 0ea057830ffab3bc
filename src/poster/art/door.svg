<!-- The origin is at the foot of the hinge. -->
<rect x="-140" y="-218" width="140" height="218" class="red" stroke="#7c1714" stroke-width="3"/>
<circle cx="-70" cy="-168" r="28" fill="#bfe9f5" stroke="#fbefd0" stroke-width="5"/>
<rect x="-128" y="-112" width="116" height="11" rx="5" class="cream"/>
<g font-size="24" text-anchor="middle" class="cream">
  <text x="-70" y="-62">FIRE</text>
  <text x="-70" y="-34">DOOR</text>
</g>
