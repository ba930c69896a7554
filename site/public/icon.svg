<svg xmlns="http://www.w3.org/2000/svg" viewBox="0 0 32 32">
  <rect width="32" height="32" rx="7" fill="#151233"/>
  <circle cx="10" cy="10" r="5.5" fill="#ff5468"/>
  <circle cx="22" cy="10" r="5.5" fill="#ffcb3d"/>
  <circle cx="10" cy="22" r="5.5" fill="#2fcf8b"/>
  <circle cx="22" cy="22" r="5.5" fill="#4aa8ff"/>
</svg>
