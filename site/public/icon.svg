<svg xmlns="http://www.w3.org/2000/svg" viewBox="16 29 70 70">
  <path fill="#d8412d" d="M19 77v-27q0-6 6-6h36q5 0 7 4l6 12q8 2 8 8v9z"/>
  <path fill="#fffcf2" d="M56 49h6l6 12h-12zM27 52h20v13h-20z"/>
  <circle fill="#33302e" cx="33" cy="77" r="7"/>
  <circle fill="#33302e" cx="68" cy="77" r="7"/>
</svg>
