input { width: min(100%, 26rem); height: 3.8rem; font-size: clamp(1.4rem, 5vw, 2rem); text-align: center; }
