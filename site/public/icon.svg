<svg xmlns="http://www.w3.org/2000/svg" viewBox="-26 -26 52 52">
  <rect x="-26" y="-26" width="52" height="52" rx="11" fill="#f6c453"/>
  <g transform="rotate(-35)" fill="#241a14">
    <path d="M14-11l-6 4-5 7 5 7 6 4M-13-13l7 5 5 8-5 8-7 5M0-15l2 7v16l-2 7" fill="none" stroke="#241a14" stroke-width="2.4"/>
    <ellipse cx="-12" rx="9.5" ry="7"/><ellipse cx="1.5" rx="6" ry="3.6"/><ellipse cx="12" rx="6" ry="5"/>
  </g>
</svg>
