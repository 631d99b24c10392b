<svg xmlns="http://www.w3.org/2000/svg" width="16" height="12"><path d="M0 9.5h2.5v-7h10v4h-4v-1.5M5.5 5v4.5H16" fill="none" stroke="#f7dfae"/></svg>
