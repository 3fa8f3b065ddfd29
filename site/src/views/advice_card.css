/* On a narrow screen the hive leaves just enough room for this. layout.css has the heights. */

.advice {
  padding: 11px 14px;
  border-radius: 14px;
  background: linear-gradient(160deg, #fbf0d4, #efd9a6);
  color: #33200e;
}

h2 {
  margin-bottom: 3px;
  font-size: 1.2rem;
  font-style: italic;
  letter-spacing: 0;
}

p {
  font-size: 0.875rem;
  line-height: 1.35;
}
