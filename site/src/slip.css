.slip { display: flex; flex-wrap: wrap; align-items: center; justify-content: center; gap: 6px 10px }

p { margin: 0; font-weight: 600 }
