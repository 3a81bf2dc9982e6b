.descent { grid-template: "." auto "stage" 1fr "." auto / minmax(0, 1fr); justify-items: center; row-gap: 0; }
h1 { font-size: 2.4rem; }
