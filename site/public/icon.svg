<svg xmlns="http://www.w3.org/2000/svg" viewBox="0 0 32 32">
  <rect width="32" height="32" rx="8" fill="#0f766e"/>
  <path d="M6 25V7l10 13V11l10 14z" fill="#fff"/>
</svg>
