<svg xmlns="http://www.w3.org/2000/svg" viewBox="0 0 32 32">
  <rect x="4" y="2" width="24" height="28" rx="3" fill="#7a2f4f"/>
  <circle cx="12" cy="13" r="4.5" fill="#fff"/><circle cx="22" cy="13" r="4.5" fill="#fff"/>
  <circle cx="11" cy="14" r="2" fill="#21162b"/><circle cx="21" cy="14" r="2" fill="#21162b"/>
  <path d="M12 23q2.5-3 5 0t5 0" fill="none" stroke="#e9bd62" stroke-width="2" stroke-linecap="round"/>
</svg>
