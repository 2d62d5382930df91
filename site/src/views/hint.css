.hint { display: grid; gap: 0.75rem; justify-items: center; text-align: center; --flower: 10rem; }
