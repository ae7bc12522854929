<svg xmlns="http://www.w3.org/2000/svg" viewBox="0 0 40 40">
  <path d="M20 2l16 9v18l-16 9-16-9V11z" fill="#3fc8e4" stroke="#58b368" stroke-width="4" stroke-linejoin="round"/>
  <path d="M21 18q-5-3-8 1t-6 1q4 5 8 2t6 0z" fill="#1a2230"/>
  <ellipse cx="25" cy="20" rx="6" ry="5" fill="#1a2230"/>
</svg>
