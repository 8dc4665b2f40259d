<svg xmlns="http://www.w3.org/2000/svg" viewBox="0 0 32 32">
  <rect width="32" height="32" rx="6" fill="#e2dccb"/>
  <g fill="none" stroke="#9a927f" stroke-width="1.5">
    <ellipse cx="16" cy="19" rx="13.5" ry="10"/>
    <ellipse cx="16" cy="19" rx="10" ry="7"/>
  </g>
  <ellipse cx="16" cy="19" rx="7" ry="4.2" fill="#577136"/>
  <path d="M11 19l1.5-8 3.5-5 3.5 3 1.5 10-5 1.5z" fill="#555b5e"/>
</svg>
