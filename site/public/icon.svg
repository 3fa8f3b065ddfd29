<svg xmlns="http://www.w3.org/2000/svg" viewBox="0 0 32 32"><path d="M16 0l14 8v16l-14 8-14-8V8z" fill="#f2b134"/><path d="M9 21L7 11l5 4 4-7 4 7 5-4-2 10z" fill="#5b2bb0"/></svg>
