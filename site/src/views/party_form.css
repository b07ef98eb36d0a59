.recognition { align-items: center; min-height: 1.5rem; margin-top: -.5rem }
