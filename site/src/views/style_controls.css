.styles { display: flex; flex-wrap: wrap; justify-content: center; gap: .4rem .6rem; }
button { padding-inline: .6rem; font-size: .88rem; }
