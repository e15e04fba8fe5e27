<svg xmlns="http://www.w3.org/2000/svg" viewBox="0 0 32 32">
  <rect width="32" height="32" rx="8" fill="#b8431f"/>
  <path d="M5 14h22v2h-2v4a6 6 0 0 1-6 6h-6a6 6 0 0 1-6-6v-4H5z" fill="#fff"/>
  <path d="M12 11q-2-2.5 0-5M16.5 11q-2-2.5 0-5M21 11q-2-2.5 0-5" fill="none" stroke="#fff" stroke-width="1.6" stroke-linecap="round"/>
</svg>
