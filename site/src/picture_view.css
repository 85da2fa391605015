.picture { position: relative; flex: 1; min-height: 8rem }

canvas { position: absolute; inset: 0; width: 100%; height: 100%; animation: appear 2s both }
