<svg xmlns="http://www.w3.org/2000/svg" viewBox="0 0 32 32">
  <rect width="32" height="32" rx="7" fill="#0e4f4f"/>
  <path d="M6 21a10 10 0 0 1 20 0zM4 23h24v3H4zM13 6h6v2h-2v4h-2V8h-2z" fill="#f7c445"/>
</svg>
