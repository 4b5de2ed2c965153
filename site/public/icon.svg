<svg xmlns="http://www.w3.org/2000/svg" viewBox="0 0 32 32">
  <path d="M6 25 16 7 26 25" fill="none" stroke="#c73a1d" stroke-width="2.5"/>
  <path d="M6 25H26" stroke="#0b7a6b" stroke-width="2.5"/>
  <circle cx="6" cy="25" r="5" fill="#3b4a9e"/>
  <circle cx="26" cy="25" r="5" fill="#3b4a9e"/>
  <rect x="11" y="2" width="10" height="10" fill="#ffeeb8" stroke="#8f6200" stroke-width="2"/>
</svg>
