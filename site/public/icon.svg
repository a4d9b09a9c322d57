<svg xmlns="http://www.w3.org/2000/svg" viewBox="0 0 2 2"><circle cx="1" cy="1" r="1" fill="#ec6828"/><path d="M1 0a1 1 0 0 1 0 2Z" fill="#f49a3c"/></svg>
