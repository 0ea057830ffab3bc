<!-- A tag with a teacher's cross. It's 24 wide and high, and its origin is where it's clipped on. -->
<rect x="-11" y="-2" width="22" height="22" rx="3" class="red slip" stroke="#fbefd0" stroke-width="2"/>
<path d="M-5 4l10 10M5 4l-10 10" fill="none" stroke="#fbefd0" stroke-width="3.5" stroke-linecap="round"/>
