/* The look would let it grow to fit all of a long sheet. */
textarea { height: 9rem; field-sizing: fixed }
h2:focus { outline: none }
