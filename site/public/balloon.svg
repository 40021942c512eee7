<svg xmlns="http://www.w3.org/2000/svg" viewBox="0 0 32 32"><ellipse cx="16" cy="25" rx="14" ry="5" fill="none" stroke="#2f8f83" stroke-width="2.5"/><ellipse cx="16" cy="13" rx="10" ry="12" fill="#e5302f"/></svg>
