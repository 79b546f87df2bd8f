volume,density,grade,phase
225000,2.57,0.76,Phase 1
150000,2.60,1.05,Phase 1
300000,2.54,0.38,Phase 1
300000,2.61,0.54,Phase 1
300000,2.69,0.88,Phase 1
300000,2.76,1.44,Phase 1
300000,2.63,0.58,Phase 1
300000,2.55,0.57,Phase 1
300000,2.62,0.94,Phase 1
300000,2.70,1.44,Phase 1
225000,2.57,0.52,Phase 1
150000,2.64,0.67,Phase 1
225000,2.58,0.91,Phase 1
300000,2.67,1.01,Phase 1
300000,2.61,0.51,Phase 1
300000,2.62,0.86,Phase 1
300000,2.58,0.85,Phase 1
300000,2.67,1.11,Phase 1
300000,2.70,1.37,Phase 1
300000,2.56,0.53,Phase 1
300000,2.68,0.46,Phase 1
300000,2.60,1.20,Phase 1
150000,2.67,0.60,Phase 1
300000,2.59,0.46,Phase 1
300000,2.56,0.64,Phase 1
300000,2.74,1.27,Phase 1
300000,2.65,0.46,Phase 1
300000,2.67,0.94,Phase 1
300000,2.76,1.85,Phase 1
225000,2.62,0.82,Phase 1
150000,2.62,1.23,Phase 1
300000,2.59,0.74,Phase 1
300000,2.62,0.72,Phase 1
300000,2.64,1.66,Phase 1
300000,2.66,0.51,Phase 1
150000,2.62,1.00,Phase 1
300000,2.69,0.60,Phase 1
300000,2.60,1.04,Phase 1
300000,2.67,1.22,Phase 1
150000,2.64,1.40,Phase 1
150000,2.62,0.81,Phase 1
150000,2.63,1.07,Phase 1
150000,2.72,1.53,Phase 1
225000,2.63,1.53,Phase 1
225000,2.74,1.53,Phase 1
300000,2.60,0.55,Phase 1
300000,2.56,0.58,Phase 1
300000,2.74,1.14,Phase 1
150000,2.56,0.70,Phase 1
300000,2.66,0.92,Phase 1
150000,2.52,0.17,Phase 2
300000,2.63,0.42,Phase 2
300000,2.65,0.69,Phase 2
300000,2.58,0.75,Phase 2
300000,2.68,1.38,Phase 2
300000,2.53,0.15,Phase 2
300000,2.64,0.79,Phase 2
225000,2.58,0.72,Phase 2
150000,2.70,1.85,Phase 2
225000,2.63,0.66,Phase 2
225000,2.71,1.01,Phase 2
225000,2.68,0.61,Phase 2
300000,2.63,0.19,Phase 2
150000,2.62,0.48,Phase 2
150000,2.64,0.27,Phase 2
300000,2.66,0.54,Phase 2
300000,2.59,0.77,Phase 2
300000,2.57,0.26,Phase 2
300000,2.62,0.62,Phase 2
300000,2.65,0.56,Phase 2
225000,2.72,0.93,Phase 2
300000,2.55,0.47,Phase 2
300000,2.60,0.86,Phase 2
150000,2.71,0.77,Phase 2
225000,2.59,0.54,Phase 2
225000,2.56,0.54,Phase 2
225000,2.64,0.31,Phase 2
300000,2.65,0.22,Phase 2
300000,2.64,0.29,Phase 2
225000,2.62,0.73,Phase 2
225000,2.54,0.21,Phase 2
300000,2.59,1.11,Phase 2
225000,2.55,0.34,Phase 2
150000,2.68,0.41,Phase 2
150000,2.62,0.43,Phase 2
300000,2.53,0.37,Phase 2
150000,2.70,1.12,Phase 2
300000,2.60,0.48,Phase 2
300000,2.59,1.05,Phase 2
300000,2.57,0.28,Phase 2
300000,2.63,0.57,Phase 2
300000,2.59,1.07,Phase 2
225000,2.63,0.51,Phase 2
150000,2.58,0.19,Phase 2
150000,2.60,0.92,Phase 2
150000,2.54,0.41,Phase 2
300000,2.65,0.41,Phase 2
300000,2.58,0.62,Phase 2
150000,2.53,0.25,Phase 2
225000,2.63,0.63,Phase 2
300000,2.65,0.24,Phase 2
300000,2.57,0.41,Phase 2
150000,2.61,0.48,Phase 2
300000,2.72,1.28,Phase 2
150000,2.72,0.87,Phase 2
150000,2.61,0.41,Phase 2
150000,2.66,0.45,Phase 2
150000,2.67,0.33,Phase 2
300000,2.67,0.40,Phase 2
300000,2.64,0.21,Phase 2
300000,2.60,0.65,Phase 2
225000,2.59,0.67,Phase 2
300000,2.72,1.07,Phase 2
300000,2.70,0.76,Phase 2
300000,2.67,0.41,Phase 2
300000,2.55,0.25,Phase 3
300000,2.58,0.65,Phase 3
225000,2.65,0.32,Phase 3
150000,2.60,0.52,Phase 3
300000,2.58,0.62,Phase 3
300000,2.57,0.26,Phase 3
300000,2.63,0.85,Phase 3
150000,2.59,0.62,Phase 3
300000,2.55,0.40,Phase 3
300000,2.56,0.54,Phase 3
300000,2.53,0.31,Phase 3
300000,2.66,0.41,Phase 3
225000,2.64,0.25,Phase 3
150000,2.62,0.37,Phase 3
225000,2.59,0.52,Phase 3
300000,2.59,0.32,Phase 3
300000,2.62,1.00,Phase 3
300000,2.55,0.48,Phase 3
300000,2.54,0.39,Phase 3
300000,2.69,0.56,Phase 3
300000,2.66,0.24,Phase 3
150000,2.64,0.37,Phase 3
300000,2.69,0.51,Phase 3
300000,2.62,0.37,Phase 3
150000,2.66,0.54,Phase 3
300000,2.57,0.32,Phase 3
300000,2.71,0.71,Phase 3
150000,2.62,0.42,Phase 3
300000,2.61,0.39,Phase 3
225000,2.65,0.39,Phase 3
300000,2.65,0.69,Phase 3
150000,2.56,0.13,Phase 3
300000,2.67,0.27,Phase 3
225000,2.63,0.21,Phase 3
300000,2.63,0.91,Phase 3
300000,2.53,0.34,Phase 3
225000,2.65,0.44,Phase 3
300000,2.63,0.38,Phase 3
300000,2.67,0.53,Phase 3
300000,2.63,0.31,Phase 3
300000,2.59,0.26,Phase 3
300000,2.60,0.53,Phase 3
300000,2.70,0.63,Phase 3
300000,2.55,0.26,Phase 3
300000,2.53,0.34,Phase 3
150000,2.62,0.24,Phase 3
300000,2.62,0.58,Phase 3
300000,2.57,0.58,Phase 3
150000,2.54,0.39,Phase 3
300000,2.56,0.60,Phase 3
150000,2.66,0.41,Phase 3
150000,2.62,0.73,Phase 3
300000,2.69,0.99,Phase 3
150000,2.62,0.24,Phase 3
300000,2.65,0.39,Phase 3
300000,2.64,0.33,Phase 3
150000,2.54,0.20,Phase 3
300000,2.64,0.20,Phase 3
150000,2.65,0.34,Phase 3
225000,2.56,0.27,Phase 3
300000,2.52,0.15,Phase 4
300000,2.64,0.21,Phase 4
150000,2.52,0.19,Phase 4
300000,2.64,0.78,Phase 4
300000,2.61,0.48,Phase 4
150000,2.61,1.16,Phase 4
150000,2.57,0.70,Phase 4
300000,2.66,0.44,Phase 4
300000,2.63,0.32,Phase 4
300000,2.62,0.55,Phase 4
300000,2.58,0.91,Phase 4
300000,2.64,0.62,Phase 4
225000,2.56,0.37,Phase 4
225000,2.64,0.32,Phase 4
300000,2.62,0.36,Phase 4
300000,2.59,0.64,Phase 4
225000,2.57,0.66,Phase 4
225000,2.62,0.50,Phase 4
300000,2.63,0.75,Phase 4
150000,2.57,0.52,Phase 4
300000,2.65,0.11,Phase 4
150000,2.70,0.74,Phase 4
300000,2.69,0.48,Phase 4
300000,2.53,0.21,Phase 4
300000,2.59,0.87,Phase 4
