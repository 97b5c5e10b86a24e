.welcome {
  display: grid;
  grid-template-columns: repeat(auto-fit, minmax(min(100%, 19rem), 1fr));
  align-content: center;
  align-items: center;
  gap: 2rem;
  max-width: 58rem;
  min-height: 100dvh;
  margin-inline: auto;
  padding: 1.25rem;
}

/* It's lettered like a highway sign. */
.pitch {
  display: grid;
  gap: .75rem;
  padding: 2rem;
  border-radius: 1.25rem;
  outline: 3px solid #fff;
  outline-offset: -10px;
  background: #0a6b47;
  color: #fff;
}

h1 { margin: 0; color: inherit; font-size: 2.25rem }
p { margin: 0; font-size: 1.0625rem }
svg { width: 100%; height: auto }
text { fill: #fff; font-size: 16px; font-weight: 700 }
polyline { fill: none; stroke: #fff; stroke-width: 2.5 }
.road { stroke: rgb(255 255 255 / .35); stroke-dasharray: 10 8 }
.held { fill: #fff }
.open { fill: #7ee6b0 }
