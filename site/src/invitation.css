.mask-set { display: grid; grid-template-columns: repeat(3, 5rem); gap: 0.4rem 0.75rem; justify-content: center }
