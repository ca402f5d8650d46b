.car-mark { color: var(--team) }
.set-mark { font-weight: 700; white-space: nowrap }

.set-mark::before {
  content: "";
  display: inline-block;
  box-sizing: border-box;
  width: 0.85em;
  height: 0.85em;
  margin-right: 0.3em;
  border: 0.2em solid var(--compound);
  border-radius: 50%;
  vertical-align: -0.06em;
}
