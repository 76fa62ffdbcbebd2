<svg xmlns="http://www.w3.org/2000/svg" viewBox="0 0 200 220" color="gold">
  <title>A math club's emblem, in its colors</title>
  <path id="shield" fill="navy" stroke="currentColor" stroke-width="5" d="M100 8C122 22 152 27 184 24V104C184 156 146 194 100 212C54 194 16 156 16 104V24C48 27 78 22 100 8Z"/>
  <path id="pi" fill="white" d="M50 90C55 72 62 66 76 66H150V80H127C125 98 123 112 123 122C123 138 143 139 146 122H150C148 144 139 152 128 152C114 152 108 142 109 124L113 80H91C90 106 88 128 83 143C79 156 60 154 62 142C63 136 77 128 80 80C66 79 60 81 54 90Z"/>
  <g fill="none" stroke="currentColor" stroke-width="3">
    <path id="infinity" d="M100 174C110 158 126 162 126 174S110 190 100 174S74 162 74 174S90 190 100 174"/>
    <circle cx="62" cy="46" r="8"/>
    <polygon points="100,30 111,49 89,49" fill="crimson"/>
    <path d="M130 46h16M138 38v16"/>
  </g>
</svg>
