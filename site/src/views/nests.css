.nests { opacity: 0.3 }
.nest { fill: #ffe2b0; animation: settle 0.25s }

@keyframes settle {
  from { opacity: 0 }
}
