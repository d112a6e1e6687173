<svg xmlns="http://www.w3.org/2000/svg" viewBox="-15 -15 30 30">
  <circle r="15" fill="#0c2439"/>
  <path fill="#ffd27d" d="M7-7 1-9.5 0-12-1.5-10Q-5.5-9.5-4.5-4.5L-4.2-1.5-7-1-6.5 2.5-3.8 2Q-5 11 .5 11 4.5 10 2.5 6.5 2.5 9.5.3 9.3-3 8.5-1 3.5 4-.5-1-5 2-6 6.5-5.3Z"/>
</svg>
