<svg xmlns="http://www.w3.org/2000/svg" viewBox="0 0 32 32"><g transform="rotate(35 16 16)"><ellipse cx="16" cy="16" rx="11" ry="15" fill="#6b4226"/><path d="M16 1c-6 9 6 20 0 30" fill="none" stroke="#f6efe3" stroke-width="2.5"/></g></svg>
