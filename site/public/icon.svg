<svg xmlns="http://www.w3.org/2000/svg" viewBox="0 0 32 32"><rect width="32" height="32" rx="6" fill="#16283c"/><g stroke-width="4" stroke-linecap="round"><path d="M7 9h18" stroke="#7fb0f0"/><path d="M7 16h9" stroke="#f3a061"/><path d="M7 23h14" stroke="#5cc9b2"/></g></svg>
