<svg xmlns="http://www.w3.org/2000/svg" viewBox="0 0 16 16"><path d="M8 1l7 6v8H1V7z" fill="#27735c"/><path d="M6 15v-4a2 2 0 0 1 4 0v4z" fill="#e9c477"/></svg>
