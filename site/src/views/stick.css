.stick {
  position: absolute;
  bottom: 1rem;
  left: 1rem;
  width: 8rem;
  height: 8rem;
  border-radius: 50%;
  background: #0c243866;
  box-shadow: inset 0 0 0 2px #ffffff55;
  touch-action: none;
  user-select: none;
}

.knob {
  position: absolute;
  display: grid;
  place-items: center;
  width: 45%;
  height: 45%;
  translate: -50% -50%;
  border-radius: 50%;
  background: var(--foam);
  color: var(--navy);
  font-size: 0.8rem;
  font-weight: 700;
}

@media not (any-pointer: coarse) {
  .stick { display: none; }
}
