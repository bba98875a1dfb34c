<svg xmlns="http://www.w3.org/2000/svg" viewBox="0 0 32 32">
  <circle cx="16" cy="16" r="16" fill="#1b151b"/>
  <circle cx="16" cy="16" r="11" fill="none" stroke="#4a4248"/>
  <circle cx="16" cy="16" r="6.5" fill="#f0654e"/>
  <circle cx="16" cy="16" r="1.5" fill="#1b151b"/>
</svg>
