<svg xmlns="http://www.w3.org/2000/svg" viewBox="0 0 32 32"><rect x="2" y="2" width="28" height="28" rx="7" fill="#f6ecd4"/><g fill="#2b1c12"><circle cx="9.5" cy="9.5" r="3"/><circle cx="16" cy="16" r="3"/><circle cx="22.5" cy="22.5" r="3"/></g></svg>
