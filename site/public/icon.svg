<svg xmlns="http://www.w3.org/2000/svg" viewBox="-50 -50 100 100">
  <circle r="43" fill="#fffdf6" stroke="#e5282f" stroke-width="14"/>
  <path d="M-30 0q30-36 60 0-30 36-60 0z" fill="#17171f"/>
  <circle r="10" fill="#fffdf6"/>
  <path d="M-30-30 30 30" stroke="#e5282f" stroke-width="9"/>
</svg>
