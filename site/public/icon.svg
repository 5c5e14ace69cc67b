<svg xmlns="http://www.w3.org/2000/svg" viewBox="-39 -35 70 70" stroke="#08222f" stroke-width="2">
  <path fill="#f2b01e" d="M14-13C6-26-10-26-22-19L-18-5L-36-15L-29 0L-36 15L-18 5L-21 18Q-8 24-2 14Z"/>
  <path fill="#ffe14d" d="M29 1C25-12 12-18 1-17C-9-16-15-9-20-4V4C-14 10-8 17 3 17C14 17 25 11 29 1Z"/>
  <circle cx="17" cy="-4" r="2.5" fill="#08222f"/>
</svg>
