button { touch-action: manipulation }
