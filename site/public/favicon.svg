<svg xmlns="http://www.w3.org/2000/svg" viewBox="-27 -138 66 66" stroke="#2d1f3d" stroke-width="2" stroke-linejoin="round">
  <path fill="#62a8ee" d="M-20-90C-19-112-5-126 10-123C23-121 30-108 31-95C27-101 23-105 18-106L20-90Z"/>
  <path fill="none" stroke="white" stroke-width="3" d="M-15-103Q0-108 16-102M-8-114Q4-117 16-110"/>
  <path fill="white" d="M-22-92Q0-100 22-92Q25-88 22-84Q0-91-22-84Q-25-88-22-92Z"/>
  <circle fill="white" cx="31" cy="-91" r="5.5"/>
</svg>
