<svg xmlns="http://www.w3.org/2000/svg" viewBox="-15 -17 34 34" stroke="#3b2e20" stroke-width="2" stroke-linejoin="round">
  <path fill="#e2452f" d="M-10-15H3V1Q4 4 10 5Q15 6 15 11V14H0L-3 12V14H-11V6Q-9 0-10-15Z"/>
  <path d="M-10-11H3M-11 10H15"/>
</svg>
