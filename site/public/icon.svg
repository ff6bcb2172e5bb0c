<svg xmlns="http://www.w3.org/2000/svg" viewBox="0 0 32 32" fill="none" stroke="#a9592a" stroke-width="1.5">
  <circle cx="16" cy="16" r="14.5" fill="#e6b273" stroke="#5d3c2b" stroke-width="3"/>
  <circle cx="15.5" cy="15.5" r="9.5"/>
  <circle cx="15" cy="15" r="5.5"/>
  <circle cx="14.5" cy="14.5" r="1.5"/>
</svg>
