<svg xmlns="http://www.w3.org/2000/svg" viewBox="0 0 48 48" stroke-linecap="round">
  <path fill="#b9712f" d="M3 30C3 16 13 8 24 8s21 8 21 22c0 7-9 9-21 9S3 37 3 30Z"/>
  <path fill="none" stroke="#fbeccd" stroke-width="3" d="M12 25q3-6 8-8M20 29q4-8 10-11M30 30q3-5 7-7"/>
</svg>
