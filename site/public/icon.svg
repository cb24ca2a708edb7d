<svg xmlns="http://www.w3.org/2000/svg" viewBox="0 0 32 32"><circle cx="16" cy="16" r="15" fill="#e3f53c"/><path d="M6 5c8 6 8 16 0 22M26 5c-8 6-8 16 0 22" fill="none" stroke="#101a2b" stroke-width="2"/></svg>
