<svg xmlns="http://www.w3.org/2000/svg" viewBox="0 0 32 32"><rect width="32" height="32" rx="7" fill="#143740"/><path d="M30 16Q20 5 9 14L3 9l1.5 7L3 23l6-5q11 9 21-2Z" fill="#f9a58f"/><circle cx="24" cy="15" r="1.4" fill="#143740"/></svg>
