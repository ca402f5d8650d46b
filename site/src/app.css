.app { max-width: 1680px; margin: 0 auto; padding: 0 14px 14px }
main { display: grid; gap: 10px }
