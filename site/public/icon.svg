<svg xmlns="http://www.w3.org/2000/svg" viewBox="-12 -12 24 24"><circle r="10.5" fill="#fff" stroke="#1d2142" stroke-width="2"/><path d="M0 0H10A10 10 0 0 1 0 10ZM0 0H-10A10 10 0 0 1 0-10Z" fill="#1d2142"/></svg>
