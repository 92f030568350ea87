<svg xmlns="http://www.w3.org/2000/svg" viewBox="0 0 40 40">
  <rect width="40" height="40" rx="10" fill="#0d1324"/>
  <circle cx="21" cy="23" r="10" fill="#d5dae4"/>
  <g fill="#a3acbe"><circle cx="18" cy="20" r="2.4"/><circle cx="25" cy="25" r="1.8"/><circle cx="19" cy="28" r="1.2"/></g>
  <path d="M6 27C4 14 14 6 25 9" fill="none" stroke="#f2a33c" stroke-width="1.6" stroke-linecap="round"/>
  <circle cx="28" cy="10.2" r="2.2" fill="#f2a33c"/>
</svg>
