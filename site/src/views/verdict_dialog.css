.ending {
  text-align: center;
}

canvas {
  display: block;
  width: 8rem;
  margin: 0 auto 10px;
  box-shadow: 0 0 50px #f2b13480;
}

canvas.lost {
  box-shadow: none;
  filter: grayscale(1) brightness(0.8);
}

p {
  margin-top: 8px;
  color: var(--cream);
}

ul {
  width: fit-content;
  margin: 14px auto 0;
  padding: 0;
  color: var(--faded);
  list-style: none;
  text-align: start;
}

.earned {
  color: var(--honey);
}

footer {
  justify-content: center;
}
