<svg xmlns="http://www.w3.org/2000/svg" viewBox="0 0 32 32" fill="none" stroke-width="4" stroke-linecap="round">
  <path d="M7 3v26" stroke="#2f6fed"/>
  <path d="M16 3v20" stroke="#1a9a5c"/>
  <path d="M25 3v26" stroke="#e0448f"/>
  <rect x="2" y="8" width="28" height="9" rx="4.5" fill="#fff" stroke="#26221e" stroke-width="2.5"/>
</svg>
