.rows, .cars { position: relative; user-select: none }
.finish-heading { text-align: right; white-space: nowrap }
.under-ruler { top: 24px }
