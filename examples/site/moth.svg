<svg xmlns="http://www.w3.org/2000/svg" viewBox="0 0 8 6"><path d="M0 0v6l8-6v6z"/></svg>
