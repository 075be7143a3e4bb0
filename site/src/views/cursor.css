.years { border-radius: 4px; outline-offset: 4px }
